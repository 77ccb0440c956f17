#!/bin/sh
exec tests/run.sh tests/exactness/with_a_search.stet
