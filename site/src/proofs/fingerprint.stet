part of fingerprint
