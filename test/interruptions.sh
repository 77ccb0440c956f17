#!/bin/sh
exec tests/run.sh tests/search/interruptions.stet
