#!/bin/sh
# Usage: make-articles.sh FOLDER COUNT
#
# Writes made-up articles, the same ones every time. Each takes two thirds of its sentences from
# those of its topic, and has a name that says nothing about that topic.
set -e

mkdir "$1"
cd "$1"
awk -v count="$2" '
  function below(n) { seed = seed * 16807 % 2147483647; return seed % n }

  function sentence(  text, left) {
    text = "The"
    for (left = 6 + below(8); left > 0; left--) text = text " " words[below(1 + below(5000))]
    return text "."
  }

  BEGIN {
    seed = 1
    for (word = 0; word < 5000; word++)
      for (left = 1 + below(4); left > 0; left--) {
        words[word] = words[word] substr("bcdfghklmnprstvw", 1 + below(16), 1)
        words[word] = words[word] substr("aeiou", 1 + below(5), 1)
      }

    topics = 1 + int(count / 25)
    for (fact = 0; fact < 80 * topics; fact++) facts[fact] = sentence()

    for (article = 1; article <= count; article++) {
      file = "article-" article ".txt"
      topic = below(topics)
      lines = article % 500 == 0 ? 2000 : 5 + below(100)
      while (lines-- > 0) print (below(3) ? facts[80 * topic + below(80)] : sentence()) > file
      close(file)
    }
  }
'
