#!/bin/sh
exec tests/run.sh tests/learning/offset.stet
