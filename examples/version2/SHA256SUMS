576e4f4aaf25ad4841c6076d376f085f66cd7e422e997bb4c8d40dc3a67ca4b8  grains
