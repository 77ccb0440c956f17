#!/bin/sh
exec tests/run.sh tests/search/dull_leaks.stet
