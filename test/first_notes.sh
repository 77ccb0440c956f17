#!/bin/sh
exec tests/run.sh tests/learning/first_notes.stet
