#!/bin/sh
exec tests/run.sh tests/finding_cases.stet
