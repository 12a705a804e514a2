# Where the Nightly Files Go

A server that collects batch jobs' file activity over TCP. SPEC.md says what it's for.
