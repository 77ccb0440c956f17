#!/bin/sh
exec tests/run.sh tests/whole_song.stet
