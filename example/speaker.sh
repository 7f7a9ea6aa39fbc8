#!/bin/sh
# speaker.sh SPEAKER SOUND SECONDS
#
# Stands in for a real speaker, by saying what it would do.
trap 'echo "$1: cut off"; exit' TERM
echo "$1: $2 for $3 s"
sleep "$3" &
wait
echo "$1: silent"
