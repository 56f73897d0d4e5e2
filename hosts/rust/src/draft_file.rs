//! Keeps a draft in a file.

use std::{
    fs::{self, File, Permissions},
    io::{ErrorKind, Result, Write},
    os::unix::fs::{OpenOptionsExt, PermissionsExt},
    path::{self, Path, PathBuf},
};

/// A draft that no other run can read or replace while this is held. Without that, two runs could
/// start from the same draft, give out the same item id, and save one edit over the other.
pub struct DraftFile {
    path: PathBuf,
    /// The lock is on the folder, since the file may not exist yet, and each save replaces it.
    _locked_folder: File,
}

impl DraftFile {
    /// Waits until no other run has the draft.
    pub fn lock(path: &Path) -> Result<DraftFile> {
        let path = follow_links(&path::absolute(path)?)?;
        let folder = File::open(path.parent().ok_or(ErrorKind::IsADirectory)?)?;
        folder.lock()?;
        Ok(DraftFile { path, _locked_folder: folder })
    }

    /// Returns none if nothing has been saved yet.
    pub fn read(&self) -> Result<Option<String>> {
        unless_missing(fs::read_to_string(&self.path))
    }

    /// Replaces the file in one step, so that a crash can't leave half a draft.
    pub fn save(&self, draft: &str) -> Result<()> {
        let permissions = unless_missing(fs::metadata(&self.path))?.map(|old| old.permissions());

        // The new file has the draft's permissions from the start, so nobody can open it early.
        let mode = permissions.as_ref().map_or(0o666, PermissionsExt::mode);
        let (unfinished, file) = self.create_unfinished_save(mode)?;
        fill(file, permissions, draft)
            .and_then(|()| fs::rename(&unfinished, &self.path))
            .inspect_err(|_| _ = fs::remove_file(&unfinished))
    }

    /// Creates an empty file beside the draft, under a name that nothing else has. A name that's
    /// taken is passed over, so that a killed run's unfinished save can't stop later ones.
    fn create_unfinished_save(&self, mode: u32) -> Result<(PathBuf, File)> {
        let mut taken: u64 = 0;
        loop {
            let number = if taken == 0 { String::new() } else { format!(".{taken}") };
            let mut name = self.path.clone().into_os_string();
            name.push(format!(".{}{number}.new", std::process::id()));
            match File::options().write(true).create_new(true).mode(mode).open(&name) {
                Err(error) if error.kind() == ErrorKind::AlreadyExists => taken += 1,
                opened => return Ok((name.into(), opened?)),
            }
        }
    }
}

fn fill(mut file: File, permissions: Option<Permissions>, draft: &str) -> Result<()> {
    // This puts back what the umask took off.
    if let Some(permissions) = permissions {
        file.set_permissions(permissions)?;
    }
    file.write_all(draft.as_bytes())?;
    file.sync_all()
}

/// Returns where the file really is, or where it will be once it's saved.
fn follow_links(path: &Path) -> Result<PathBuf> {
    if let Some(real) = unless_missing(fs::canonicalize(path))? {
        return Ok(real);
    }
    match fs::read_link(path) {
        Ok(target) => follow_links(&path.with_file_name(target)),
        // It isn't a link. Any other trouble shows up when it's opened.
        Err(_) => Ok(path.into()),
    }
}

fn unless_missing<T>(result: Result<T>) -> Result<Option<T>> {
    match result {
        Err(error) if error.kind() == ErrorKind::NotFound => Ok(None),
        other => other.map(Some),
    }
}
