#!/bin/sh
exec tests/run.sh tests/learning/lead_in.stet
