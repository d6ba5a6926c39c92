// A software transactional memory over integer cells.

pub module
