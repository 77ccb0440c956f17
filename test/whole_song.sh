#!/bin/sh
exec tests/run.sh tests/exactness/whole_song.stet
