#!/bin/sh
# Proves a program that relies on one of the package's claims, which takes about a minute. Run it
# from the project's top.
exec sh test/importer.sh \
  'claim if chain.upgrade_step_by_step(text) returns expected { succeeds and result == expected }'
