# tighten
A loop pass that replaces index multiplications with stepping pointers, rewrites the exit test and unrolls the body. SPEC.md has the brief.
