#!/bin/sh
exec tests/run.sh tests/offset.stet
