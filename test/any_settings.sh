#!/bin/sh
exec tests/run.sh tests/exactness/any_settings.stet
