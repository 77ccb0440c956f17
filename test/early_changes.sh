#!/bin/sh
exec tests/run.sh tests/exactness/early_changes.stet
