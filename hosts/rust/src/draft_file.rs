//! Keeps a draft in a file.

use std::{
    fs::{self, File},
    io::{ErrorKind, Result, Write},
    path::{self, Path, PathBuf},
};

/// A draft that no other run can read or replace while this is held. Without that, two runs could
/// start from the same draft, give out the same item id, and save one edit over the other.
pub struct DraftFile {
    path: PathBuf,
    /// The lock is on the folder, since the file may not exist yet, and each save replaces it.
    _locked_folder: File,
}

impl DraftFile {
    /// Waits until no other run has the draft.
    pub fn lock(path: &Path) -> Result<DraftFile> {
        let path = path::absolute(path)?;
        let folder = File::open(path.parent().ok_or(ErrorKind::IsADirectory)?)?;
        folder.lock()?;
        Ok(DraftFile { path, _locked_folder: folder })
    }

    /// Returns none if nothing has been saved yet.
    pub fn read(&self) -> Result<Option<String>> {
        match fs::read_to_string(&self.path) {
            Err(error) if error.kind() == ErrorKind::NotFound => Ok(None),
            other => other.map(Some),
        }
    }

    /// Replaces the file in one step, so that a crash can't leave half a draft.
    pub fn save(&self, draft: &str) -> Result<()> {
        let mut temporary = self.path.clone().into_os_string();
        temporary.push(format!(".{}.new", std::process::id()));
        let mut file = File::create(&temporary)?;
        file.write_all(draft.as_bytes())?;
        file.sync_all()?;
        fs::rename(temporary, &self.path)
    }
}
