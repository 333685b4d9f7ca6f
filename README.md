# Building Envelope Review

A TCP server on which an architect and consent officers reshape a proposed building together.
SPEC.md describes it, and NOTES.md has its rules.
