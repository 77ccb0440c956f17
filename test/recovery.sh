#!/bin/sh
exec tests/run.sh tests/learning/recovery.stet
