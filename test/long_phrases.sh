#!/bin/sh
exec tests/run.sh tests/learning/long_phrases.stet
