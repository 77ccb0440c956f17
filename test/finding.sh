#!/bin/sh
exec tests/run.sh tests/search/finding.stet
