#!/bin/sh
exec tests/run.sh tests/retake_cases.stet
