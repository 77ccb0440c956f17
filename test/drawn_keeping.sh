#!/bin/sh
exec tests/run.sh tests/drawn_searches.stet keeping
