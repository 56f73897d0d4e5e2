//! A save changes what the draft says, and nothing else on the disk.

use std::{
    collections::BTreeMap,
    fs::{self, Permissions},
    io,
    os::unix::fs::{symlink, PermissionsExt},
    path::{Path, PathBuf},
    process::{Command, Stdio},
    thread,
};

const CLAIM: &str = env!("CARGO_BIN_EXE_claim");
const DRAFT: &str = "drafts/ann.json";

/// The draft's own name, a link beside it, one in another folder, one to that, and a linked folder.
const ROUTES: [&str; 5] = [DRAFT, "drafts/latest", "links/ann", "chain", "folder/ann.json"];

/// Makes writing to a file fail in the rest of a shell script.
const NO_ROOM: &str = r#"trap "" XFSZ; ulimit -f 0;"#;

/// Has every route to the draft, which doesn't exist yet.
struct Folder(PathBuf);

impl Folder {
    fn new(name: &str) -> Folder {
        let name = format!("{name}-{}", std::process::id());
        let top = Path::new(env!("CARGO_TARGET_TMPDIR")).join(name);
        fs::create_dir_all(top.join("drafts")).unwrap();
        fs::create_dir(top.join("links")).unwrap();
        symlink("ann.json", top.join("drafts/latest")).unwrap();
        symlink("../drafts/ann.json", top.join("links/ann")).unwrap();
        symlink(top.join("links/ann"), top.join("chain")).unwrap();
        symlink("drafts", top.join("folder")).unwrap();
        Folder(top)
    }

    fn run(&self, route: &str, command: &str) -> String {
        let mut program = Command::new(CLAIM);
        program.current_dir(&self.0).arg(route).args(command.split(' '));
        let output = program.output().unwrap();
        assert!(output.status.success(), "{route}: {output:?}");
        String::from_utf8(output.stdout).unwrap()
    }

    /// Returns each name with its mode, which has its permissions and whether it's a link. For all
    /// but the draft, it also has where a link leads or what a file holds.
    fn listing(&self) -> BTreeMap<PathBuf, String> {
        let folders = [".", "drafts", "links"].map(|name| fs::read_dir(self.0.join(name)).unwrap());
        let entries = folders.into_iter().flatten().map(Result::unwrap);
        let describe = |entry: fs::DirEntry| {
            let (path, metadata) = (entry.path(), entry.metadata().unwrap());
            let is_other_file = metadata.is_file() && !path.ends_with(DRAFT);
            let text = is_other_file.then(|| fs::read_to_string(&path).unwrap());
            let (mode, target) = (metadata.permissions().mode(), fs::read_link(&path).ok());
            (path, format!("{mode:o} {target:?} {text:?}"))
        };
        entries.map(describe).collect()
    }
}

impl Drop for Folder {
    fn drop(&mut self) {
        _ = fs::remove_dir_all(&self.0);
    }
}

#[test]
fn by_any_route_a_save_changes_only_what_the_draft_says() {
    for route in ROUTES {
        let folder = Folder::new("routes");
        let first = folder.run(route, "add goods");
        assert_eq!(folder.run(DRAFT, "show"), first, "{route}");

        for mode in [0o600, 0o640, 0o644, 0o660, 0o666] {
            fs::set_permissions(folder.0.join(DRAFT), Permissions::from_mode(mode)).unwrap();
            let before = folder.listing();
            let page = folder.run(route, "add goods");
            assert_eq!(folder.run(DRAFT, "show"), page, "{route}");
            assert_eq!(folder.listing(), before, "{route}");
        }
    }
}

#[test]
fn runs_that_come_by_different_routes_take_turns() {
    let folder = &Folder::new("turns");
    thread::scope(|scope| {
        for route in ROUTES.repeat(4) {
            scope.spawn(move || folder.run(route, "add goods"));
        }
    });
    let ids: Vec<i64> = (1..=20).collect();
    assert!(folder.run(DRAFT, "show").contains(&format!("goods = {ids:?}\n")));
}

#[test]
fn a_save_that_has_no_room_changes_nothing() {
    let folder = Folder::new("full");
    let page = folder.run(DRAFT, "add goods");
    let before = folder.listing();

    let script = &format!(r#"{NO_ROOM} exec "$0" "$1" add goods"#);
    let mut shell = Command::new("sh");
    let output = shell.current_dir(&folder.0).args(["-c", script, CLAIM, DRAFT]).output().unwrap();
    assert_eq!(output.status.code(), Some(1));
    assert_eq!(folder.run(DRAFT, "show"), page);
    assert_eq!(folder.listing(), before);
}

#[test]
fn a_link_at_the_name_of_the_unfinished_save_is_not_written_through() {
    for ln in ["ln -s", "ln"] {
        let folder = Folder::new("planted");
        let other = folder.0.join("other.txt");
        folder.run("d.json", "add goods");
        fs::write(&other, "precious\n").unwrap();
        fs::set_permissions(&other, Permissions::from_mode(0o600)).unwrap();

        let script = format!(r#"{ln} other.txt d.json.$$.new; exec "$0" d.json add goods"#);
        let mut shell = Command::new("sh");
        let output = shell.current_dir(&folder.0).args(["-c", &script, CLAIM]).output().unwrap();
        assert_eq!(fs::read_to_string(&other).unwrap(), "precious\n", "{ln}");
        assert_eq!(fs::metadata(&other).unwrap().permissions().mode() & 0o777, 0o600, "{ln}");
        assert!(fs::symlink_metadata(folder.0.join("d.json")).unwrap().is_file(), "{ln}");
        assert!(output.status.success(), "{output:?}");
        assert!(folder.run("d.json", "show").contains("goods = [1, 2]\n"), "{ln}");
    }
}

/// Each puts something at a name in drafts/, where there's a private other.txt.
const OBSTACLES: [fn(&Path) -> io::Result<()>; 7] = [
    |name| symlink("other.txt", name),
    |name| symlink("missing.txt", name),
    |name| symlink("ann.json", name),
    |name| symlink("../links", name),
    |name| fs::hard_link(name.with_file_name("other.txt"), name),
    |name| fs::write(name, "left by a run that was killed"),
    |name| fs::create_dir(name),
];

#[test]
fn whatever_is_in_its_way_a_save_changes_nothing_but_the_draft() {
    for (kind, put_obstacle) in OBSTACLES.iter().enumerate() {
        for (route, limit) in ROUTES.iter().flat_map(|route| [(route, ""), (route, NO_ROOM)]) {
            let folder = Folder::new("obstacles");
            let other = folder.0.join("drafts/other.txt");
            folder.run(DRAFT, "add goods");
            fs::write(&other, "precious").unwrap();
            fs::set_permissions(&other, Permissions::from_mode(0o600)).unwrap();

            // The run has its process id, and waits until its input is closed.
            let script = format!(r#"read _; {limit} exec "$0" "$1" add goods"#);
            let mut shell = Command::new("sh");
            shell.current_dir(&folder.0).args(["-c", &script, CLAIM, route]);
            shell.stdin(Stdio::piped()).stdout(Stdio::null()).stderr(Stdio::null());
            let mut run = shell.spawn().unwrap();
            for ending in ["new", "1.new", "2.new"] {
                put_obstacle(&folder.0.join(format!("{DRAFT}.{}.{ending}", run.id()))).unwrap();
            }

            let before = folder.listing();
            let code = run.wait().unwrap().code();
            let case = format!("obstacle {kind}, by {route} {limit}");
            assert_eq!(folder.listing(), before, "{case}");
            let (wanted, goods) = if limit == NO_ROOM { (1, "[1]") } else { (0, "[1, 2]") };
            assert_eq!(code, Some(wanted), "{case}");
            assert!(folder.run(DRAFT, "show").contains(&format!("goods = {goods}\n")), "{case}");
        }
    }
}
