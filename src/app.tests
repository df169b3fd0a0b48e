// For tests of a run that no keys lead to.
pub fn with_climb(app: App, climb: Climb) -> App { App { ..app, climb } }
