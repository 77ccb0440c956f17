#!/bin/sh
exec tests/run.sh tests/drawn_songs.stet
