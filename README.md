# Cabin Movie Carousel

A UDP server that repeats each movie's segments on a few channels, so that any number of cabins can start watching after a short wait.
