#!/bin/sh
exec tests/run.sh tests/learning/background_noise.stet
