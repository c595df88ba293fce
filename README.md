# Consistent Correlation Editor

A full-screen terminal editor for correlation matrices. SPEC.md describes it.
