# files: legacy/kiln_loader.py
