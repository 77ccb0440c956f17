#!/bin/sh
exec tests/run.sh tests/learning_cases.stet
