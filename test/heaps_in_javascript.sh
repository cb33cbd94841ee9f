#!/bin/sh
# Tests run as native code, but the page ships as JavaScript, and a heap is piled up with floats.
# This checks that the JavaScript makes the recorded heaps too.
exec stet test --js site/src/fingerprint.tests
