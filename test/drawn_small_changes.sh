#!/bin/sh
exec tests/run.sh tests/drawn_sessions.stet small
