#!/bin/sh
exec tests/run.sh tests/learning/singing.stet
