// Archives that earlier versions of the program wrote. Today's can read them, but not make them.
import codec

fn decoded(base64: Str) -> List<u8> { codec.from_base64(base64) else panic("it's base64") }

// The first version wrote this, by `pack in all -b 200` on the folder that with_archive makes.
pub fn first() -> List<u8> {
  decoded(
    "VE9HRVRIUjEwAAAAAAAAAEUAAAAAAAAAbAAAAAAAAADIAAAAAAAAAAQBAAAAAAAAyAEDDWFu"
      + "aW1hbHMvb3R0ZXJhOhwQHgANYW5pbWFscy9vdHRlcuQBBWVtcHR5AARtYXJzGwAEEAeMf5bN"
      + "yAGQBg80oAZg8PBABksGYGMARBAGUAZBNAAFYfDw8PDw8PDwYAVgBlfw8PAQYAIgACLw8PAg"
      + "uxOPxMQdnYXjRUZn1gprJ/T3NNXgK8ohN40E0b5iWyaeAe3IKVEAZSBmaXNoIHRoYXQgbGl2"
      + "ZSBpbiByaXZlcnMuCk1hcnMgaXMgdGhlIGZvdXJ0aCBwbGFuZXQuCnNfhMY="
  )
}

// The second version wrote this, by the same command.
pub fn second() -> List<u8> {
  decoded(
    "VE9HRVRIUjLgAAAAAAAAAAQAAAAAAAAAyAEyCAcGBgMEoxoWHofeYGkk6zHdLb2W82k1wZOG"
      + "6cHVgKJGgCfN4fcC/87TohYH9AEu8J63WwgP1CwQUHkAYCDTVG4Lyk4RnpNiBi3MukUAZSBm"
      + "aXNoIHRoYXQgbGl2ZSBpbiByaXZlcnMuCk1hcnMgaXMgdGhlIGZvdXJ0aCBwbGFuZXQuChgC"
      + "nwMeAA1hbmltYWxzL290dGVy5AEFZW1wdHkABG1hcnMbAAQQB4FkogTIAQMNYW5pbWFscy9v"
      + "dHRlcjKM8SUYAAAAAAAAAGgAAAAAAAAApAAAAAAAAADLAAAAAAAAAOAAAAAAAAAA"
  )
}

// The first version wrote this, by `pack in all -b 1G`.
pub fn first_1g() -> List<u8> {
  decoded(
    "VE9HRVRIUjEoAAAAAAAAAEAAAAAAAAAAawAAAAAAAADUAAAAAAAAAICAgIAEAg1hbmltYWxz"
      + "L290dGVybhHcXh4ADWFuaW1hbHMvb3R0ZXLkAQVlbXB0eQAEbWFycxsAAAAAkAMAAAbPF+H/"
      + "AZAGDzSgBlDw0AZlsGQARgZQBFEAVQZANFYQBg8PDw8PDw8PVgBlgAYPDw8ANgAjIvDw8CB7"
      + "VjRSHcW6Bo4Xbl09Vkg9we+vwhj7sshgFg4FVqeRlp+KbeIBm1h7nBl3kapMC6PNt84="
  )
}

// The second version wrote this, by the same command.
pub fn second_1g() -> List<u8> {
  decoded(
    "VE9HRVRIUjK7AAAAAAAAAAMAAAAAAAAA/wFGCwoJCAQFozwsHofuoWvaSKbHdG7pls4ZeTXB"
      + "k4bZahB5QFEjwLPm+LkA18x1e4W+YM9p0gFG6F7HI060+hENylFQgGV+Ij8FUEemsExCnINI"
      + "OhMH/1aMGAbE7m3dHgANYW5pbWFscy9vdHRlcuQBBWVtcHR5AARtYXJzGwAAAACQAwAABs8X"
      + "4YCAgIAEAg1hbmltYWxzL290dGVyVOu3XRgAAAAAAAAAeAAAAAAAAACjAAAAAAAAALsAAAAA"
      + "AAAA"
  )
}

// This is of the second version, and has the articles "ceres" and "venus".
pub fn venus() -> List<u8> {
  decoded(
    "VE9HRVRIUjJkAAAAAAAAAAQAAAAAAAAAAENlcmVzIGlzIHNtYWxsLgpn1ahZAFZlbnVzIGlz"
      + "IHdpbmR5IQoVCVItDwAFY2VyZXMQBXZlbnVzEAABKwbLryECBWNlcmVzAxRkYxgAAAAAAAAA"
      + "LQAAAAAAAABCAAAAAAAAAFgAAAAAAAAAZAAAAAAAAAA="
  )
}

// This is of the second version, with a limit of over 64M and a block each for "mars" and "pluto".
pub fn wide() -> List<u8> {
  decoded(
    "VE9HRVRIUjJrAAAAAAAAAAQAAAAAAAAAAE1hcnMgaXMgc21hbGwhCiMEYwcAUGx1dG8gaXMg"
      + "YnJpZ2h0LgpVTlF0DgAEbWFycw8FcGx1dG8RAAAAIAAAAAASNio+4YaAIAIEbWFycxMDYDAY"
      + "AAAAAAAAACwAAAAAAAAAQgAAAAAAAABdAAAAAAAAAGsAAAAAAAAA"
  )
}

// The same, but pluto's block is damaged.
pub fn wide_spoilt() -> List<u8> { wide().replace("Pluto is", "Pluto iz") }

// This is of the second version, and has the articles ".partial-tree-of-old/a" and "Mars".
pub fn partial() -> List<u8> {
  decoded(
    "VE9HRVRIUjJ4AAAAAAAAAAMAAAAAAAAAAEhhbGYgb2YgYU1hcnMgaXMgcnVzdHku"
      + "ClbvrL0fABYucGFydGlhbC10cmVlLW9mLW9sZC9hCQRNYXJzDwAkBzfIhUACFi5w"
      + "YXJ0aWFsLXRyZWUtb2Ytb2xkL2ElzpQOGAAAAAAAAAA1AAAAAAAAAFsAAAAAAAAA"
      + "eAAAAAAAAAA="
  )
}
