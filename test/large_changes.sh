#!/bin/sh
exec tests/run.sh tests/learning/large_changes.stet
