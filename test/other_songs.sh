#!/bin/sh
exec tests/run.sh tests/learning/other_songs.stet
