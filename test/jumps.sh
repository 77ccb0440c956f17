#!/bin/sh
exec tests/run.sh tests/search/jumps.stet
