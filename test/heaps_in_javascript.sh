#!/bin/sh
# Tests run as native code, but the page ships as JavaScript, and a heap is piled up with floats.
# This checks that the JavaScript makes the recorded heaps too, and so does the Wasm that finds hints.
stet test --js site/src/fingerprint.tests && exec stet test --wasm site/src/fingerprint.tests
