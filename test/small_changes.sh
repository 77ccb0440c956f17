#!/bin/sh
exec tests/run.sh tests/learning/small_changes.stet
