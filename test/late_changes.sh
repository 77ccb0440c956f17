#!/bin/sh
exec tests/run.sh tests/exactness/late_changes.stet
