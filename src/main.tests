import server/scenarios

// The tests in end_to_end/ run the real main on a simulated machine, and look only at what a user
// would see. They start it from here, since main is private.
pub fn with_tool(scene: fn()) { scenarios.run(main, autostart: false, scene) }
