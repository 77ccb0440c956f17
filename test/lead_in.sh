#!/bin/sh
exec tests/run.sh tests/lead_in.stet
