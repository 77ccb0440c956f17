#!/bin/sh
exec tests/run.sh tests/singing.stet
