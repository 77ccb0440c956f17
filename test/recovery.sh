#!/bin/sh
exec tests/run.sh tests/recovery.stet
