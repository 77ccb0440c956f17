#!/bin/sh
exec tests/run.sh tests/dull_cases.stet
