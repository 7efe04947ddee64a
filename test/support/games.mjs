// Clean runs of Sunday 253, as they're saved. Strip F is node 1, and the cotton candy is node 22.
const tracing = (...nodes) => nodes.flatMap(node => [{ pick_up: node }, { touch_plug: node }]);
const answering = plug => [{ touch_plug: plug }, "push_all_back"];

export const sunday = moves => ({ evening: "sunday", number: 253, moves, has_calls: true });

// These open the third call, which is for the cotton candy and the lemonade.
export const toThirdCall = [
  ...tracing(21, 25, 9, 13, 3, 26, 8, 15, 1, 18, 6, 5, 24, 7), ...answering(5),
  ...tracing(12, 2, 17, 4), ...answering(2),
];

export const toLastPlug = [...toThirdCall, ...tracing(22, 27)];
export const toWin = [...toLastPlug, ...answering(7)];
