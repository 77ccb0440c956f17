#!/bin/sh
exec tests/run.sh tests/learning/openings.stet
