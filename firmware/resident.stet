import ./serial { Serial }

pub type Look = gentleman | lady | robot | cat

// All that's handed from cube to cube. Each cube comes with one resident, so `home` identifies it.
pub data Resident { home: Serial, look: Look }
