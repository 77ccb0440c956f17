#!/bin/sh
exec tests/run.sh tests/openings.stet
