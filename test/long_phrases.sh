#!/bin/sh
exec tests/run.sh tests/long_phrases.stet
