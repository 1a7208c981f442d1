# importdigest

Condenses a flood of row errors from an import into a few ranked findings.
