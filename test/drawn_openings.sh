#!/bin/sh
exec tests/run.sh tests/drawn_openings.stet
