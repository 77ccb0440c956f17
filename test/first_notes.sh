#!/bin/sh
exec tests/run.sh tests/first_notes.stet
