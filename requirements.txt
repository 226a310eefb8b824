# The encoding library needs only Python's standard library.
# files: python/datalink_codec.py
