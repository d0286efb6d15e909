// Numbers from 0 to 1, which are the same on every run.
let seed = 1;
export const random = () => (seed = (seed * 48_271) % 2_147_483_647) / 2_147_483_647;

export const below = (count) => Math.floor(count * random());
