#!/bin/sh
exec tests/run.sh tests/search/false_echoes.stet
