# The Python side uses only the standard library.
# files: src/outline.py
