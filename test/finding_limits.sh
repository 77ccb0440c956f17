#!/bin/sh
exec tests/run.sh tests/finding_limits.stet
