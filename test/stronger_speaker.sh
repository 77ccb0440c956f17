#!/bin/sh
exec tests/run.sh tests/search/stronger_speaker.stet
