#!/bin/sh
exec tests/run.sh tests/search/retakes.stet
