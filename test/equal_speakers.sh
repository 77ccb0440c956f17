#!/bin/sh
exec tests/run.sh tests/search/equal_speakers.stet
