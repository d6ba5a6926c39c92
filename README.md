# stm
A software transactional memory over integer cells. SPEC.md says what it's for.
